@import "stet/look";

/* The green of a cornfield, with the warm grays of a gravel road. */
@palette { color: #2f6b3a; gray: warm }

:root { --font-heading: Charter, "Iowan Old Style", Georgia, "Liberation Serif", serif }

.brand, .masthead strong { font-family: var(--font-heading) }
.brand svg, .masthead svg { color: #e8650d }
.hint { display: block; margin-top: .25rem }

.porch { max-width: 28rem; padding-top: 10vh }
.masthead { display: grid; justify-items: center; gap: .25rem; text-align: center }
.masthead svg { width: 3rem; height: 3rem }
.masthead strong { font-size: 1.75rem }

.sign-in { width: 100%; max-width: 24rem; margin-inline: auto }
.signed-out { visibility: hidden }
.sign-in-again { width: 26rem; border: 0; background: none; box-shadow: none }
.sign-in-again[open] { display: grid; gap: 1rem }
.sign-in-again > .row { order: -1 }
.sign-in-again::backdrop { background: var(--background) }
fieldset[name=code] { display: contents }
