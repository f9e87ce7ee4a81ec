@import "stet/look";

/* The green of a cornfield, with the warm grays of a gravel road. */
@palette { color: #2f6b3a; gray: warm }

:root { --font-heading: Charter, "Iowan Old Style", Georgia, "Liberation Serif", serif }

.brand, .masthead strong { font-family: var(--font-heading) }
.brand svg, .masthead svg { color: #e8650d }
.hint { display: block; margin-top: .25rem }

.porch { max-width: 28rem; padding-top: 10vh }
.masthead { display: grid; justify-items: center; gap: .25rem; text-align: center }
.masthead svg { width: 3rem; height: 3rem }
.masthead strong { font-size: 1.75rem }

.sign-in { width: 100%; max-width: 24rem; margin-inline: auto }
.signed-out { visibility: hidden }
.sign-in-again { width: 26rem; border: 0; background: none; box-shadow: none }
.sign-in-again[open] { display: grid; gap: 1rem }
.sign-in-again > .row { order: -1 }
.sign-in-again::backdrop { background: var(--background) }
fieldset[name=code] { display: contents }

/* A household's sheet. The answers are large, since they're tapped on a doorstep. */
dialog.farm-sheet { width: min(28rem, 100vw); max-width: 100vw }
.farm-sheet h2 { margin: 0; font-size: 1.5rem; overflow-wrap: anywhere }
.whereabouts { display: grid; gap: .375rem; margin: 0; padding: 0; list-style: none }
.whereabouts li { display: flex; align-items: center; gap: .5rem }
.outcomes { display: grid; grid-template-columns: 1fr 1fr; gap: .5rem }
.outcomes label { width: auto; padding: .875rem .75rem; border: 1px solid var(--border); border-radius: var(--radius); cursor: pointer }
.outcomes label:has(:checked) { border-color: var(--ring); background: var(--selected) }
.visits p { white-space: pre-line; overflow-wrap: anywhere }

.star { display: inline-grid; flex: none; place-items: center; width: 1.75rem; height: 1.75rem; border-radius: 50%; background: #ffd34d; color: #5c4300 }
.star svg { fill: currentColor }
.openings li { flex-wrap: nowrap }
.openings a { font-weight: 600 }
.openings strong { white-space: nowrap }
