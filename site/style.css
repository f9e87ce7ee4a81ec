@import "stet/look";

/* The green of a cornfield, with the warm grays of a gravel road. */
@palette { color: #2f6b3a; gray: warm }

:root { --font-heading: Charter, "Iowan Old Style", Georgia, "Liberation Serif", serif }

.brand, .masthead strong { font-family: var(--font-heading) }
.masthead svg { color: var(--primary-text) }
.stats { padding-bottom: .75rem }
.hint { display: block; margin-top: .25rem }

.porch { max-width: 28rem; padding-top: 10vh }
.masthead { display: grid; justify-items: center; gap: .25rem; text-align: center }
.masthead svg { width: 3rem; height: 3rem }
.masthead strong { font-size: 1.75rem }

.sign-in { width: 100%; max-width: 24rem; margin-inline: auto }
.signed-out { visibility: hidden }
.sign-in-again { width: 26rem; border: 0; background: none; box-shadow: none }
.sign-in-again[open] { display: grid; gap: 1rem }
.sign-in-again > .row { order: -1 }
.sign-in-again::backdrop { background: var(--background) }
fieldset[name=code] { display: contents }

/* A household's sheet. The answers are large, since they're tapped on a doorstep. */
dialog.farm-sheet { width: min(28rem, 100vw); max-width: 100vw }
.farm-sheet h2 { margin: 0; font-size: 1.5rem; overflow-wrap: anywhere }
.whereabouts { display: grid; gap: .375rem; margin: 0; padding: 0; list-style: none }
.whereabouts li { display: flex; align-items: center; gap: .5rem }
.outcomes { display: grid; grid-template-columns: 1fr 1fr; gap: .5rem }
.outcomes label { width: auto; padding: .875rem .75rem; border: 1px solid var(--border); border-radius: var(--radius); cursor: pointer }
.outcomes label:has(:checked) { border-color: var(--ring); background: var(--selected) }
.farm-sheet h3 { margin-block: .75rem -.75rem }
.visits p { white-space: pre-line; overflow-wrap: anywhere }

.star { display: inline-grid; flex: none; place-items: center; width: 1.75rem; height: 1.75rem; border-radius: 50%; background: var(--star); color: var(--star-ink) }
.star svg { fill: currentColor }
.stars li { flex-wrap: nowrap }
.stars small { white-space: normal }
.stars a { font-weight: 600 }
.stars strong { white-space: nowrap }

/* The colors that the drawings share. Fiber is buried in orange conduit. */
:root {
  --field: light-dark(#e6efd6, #1f2a1c);
  --ripe-field: light-dark(#f0f0d2, #272d1c);
  --gravel: light-dark(#d9cfbd, #4a4439);
  --stones: light-dark(#b3a68f, #6d6555);
  --possible: light-dark(#a87900, #e5b72e);
  --star: #ffd34d;
  --star-ink: #4d3800;
}
.existing { --cable: light-dark(#4b4740, #b9b2a6) }
.approved { --cable: light-dark(#2f6b3a, #5cab6b) }
.reached { --cable: #cc4e00 }
.possible { --cable: var(--possible) }
.signed { --answer: light-dark(#2f7a3f, #46975a) }
.thinking { --answer: light-dark(#2b63b0, #82b1f2) }
.not_asked { --answer: light-dark(#57524a, #cfc8bc) }
.declined { --answer: light-dark(#a8655c, #c08a82) }

.legend { display: flex; max-width: none; flex-wrap: wrap; gap: .5rem 1.125rem; font-size: .8125rem; color: var(--muted-foreground) }
.legend span { display: inline-flex; align-items: center; gap: .375rem }
.swatch { width: 1.25rem; border-top: 5px solid var(--cable) }
.swatch.possible { border-top-style: dotted }

.next-stretch { --gap: .75rem }
.next-stretch h3 { font: 700 1.375rem var(--font-heading) }
.withdrawals, .short-feeders { display: grid; gap: .5rem; margin: 0; padding: 0; list-style: none }
.withdrawals li, .short-feeders li { margin: 0; overflow-wrap: anywhere }
.shortfall, .wait, .feeder-first, .stars small, .road-cards p, hgroup p { overflow-wrap: anywhere }
.alert > button { align-self: center }

.road-cards { display: grid; grid-template-columns: repeat(auto-fill, minmax(min(30rem, 100%), 1fr)); gap: 1rem; padding: 0; list-style: none }
.road-cards > li { position: relative; display: grid; align-content: space-between; gap: .5rem; margin: 0 }
.road-cards > li:hover { border-color: var(--ring) }
.road-cards h2 { margin: 0 auto 0 0; font: 700 1.25rem var(--font-heading); overflow-wrap: anywhere }
.road-cards h2 a { color: inherit; text-decoration: none }
.road-cards h2 a::after { content: ""; position: absolute; inset: 0 }
.road-cards p { gap: .125rem 1rem }
.road-cards strong { color: var(--foreground) }

.farm-list { min-height: 10rem; max-height: 50vh }

/* A refusal that takes the place of a household's sheet would otherwise be lost below the road. */
main:has(~ .error-page) { display: none }

/* Stet's own notices are at the foot of the window too, where they'd hide an unsaved visit's. */
:root:has(.toast[data-kind=error]) { --foot: taken }
@container style(--foot: taken) { #notices { top: 4rem; bottom: auto } }

/* These stay until they're dismissed, so they mustn't cover the links at the foot of a phone. */
.toasts:has([data-kind=error], [data-kind=warning]) { --toasts-inset: auto 1rem 5rem auto }
