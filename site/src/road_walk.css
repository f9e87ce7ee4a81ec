.walk { margin: 0; padding: 0; overflow: hidden; list-style: none; border-radius: var(--radius); background: var(--field) }
li { position: relative; height: 3.75rem; margin: 0; border-left: 1.75rem solid var(--gravel) }
li.starred { background: var(--warning-soft) }
a { display: flex; align-items: center; gap: .625rem; height: 100%; padding-inline: .75rem; color: inherit; text-decoration: none; white-space: nowrap }
a > div { display: grid; flex: 1 }
strong, small { overflow: hidden; text-overflow: ellipsis }
.home { flex: none; width: 2rem; height: 2rem }
li.corner { background: linear-gradient(var(--gravel) 0 0) left / 3rem 1.75rem no-repeat }
.corner .home { display: grid; place-items: center }

.lead { position: absolute; bottom: 50%; left: calc(-.875rem - 3px); width: 6px; height: 100%; background: var(--cable) }
.lead.possible { background: repeating-linear-gradient(transparent 0 4px, var(--cable) 4px 12px) }
