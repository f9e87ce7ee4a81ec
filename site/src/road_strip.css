.strip { position: relative; height: 1rem; margin: 1.25rem .375rem 1.25rem 0; border-radius: 3px; background: var(--gravel) }
.cable { position: absolute; top: calc(50% - 2.5px); left: 0; height: 5px; background: var(--cable) }
.cable.possible { background: repeating-linear-gradient(90deg, var(--cable) 0 6px, transparent 6px 10px) }

.dot { width: .75rem; height: .75rem; border: 2px solid var(--input); border-radius: 50%; background: var(--card) }
.dot.signed { border: 0; background: var(--answer) }
.dot.declined { border: 0; background: var(--answer); scale: .6 }
.dot.starred { border-color: var(--possible); background: var(--star); scale: 1.3 }
.strip .dot { position: absolute; top: -1rem; translate: -50% }
.strip .dot:nth-of-type(even) { top: 1.25rem }
.strip + .legend { padding-top: .75rem }
