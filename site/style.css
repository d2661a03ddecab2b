@import "stet/look";

/* The purple of wampum, and of the Confederacy's flag. */
@palette { color: #5b34a0 }

.stick { width: var(--stick-size, 1.75rem); height: var(--stick-size, 1.75rem); fill: none; stroke: currentColor; stroke-linecap: round }
.stick circle { fill: currentColor }
.shell > header, .shell > header > nav { color: white; background: #3d2173 }
.shell > header > nav a { color: #dacdf5 }
.shell > header > nav a:hover { color: white; background: none }
.shell > header > nav a[aria-current] { color: white; background: #ffffff21 }
.shell > header > nav svg { color: inherit }

/* A name may be longer than a phone is wide, with no space to break at. */
main h1, main > p, dialog h2, .badges { overflow-wrap: anywhere }

dialog:has(> form) { width: 30rem }
dialog > form > footer:last-child { position: sticky; bottom: -1.5rem; z-index: 5; margin-bottom: -1.5rem; padding-bottom: 1.25rem; background: var(--popover) }
.labeled { display: grid; gap: .35rem }
.side-by-side { display: grid; grid-template-columns: repeat(auto-fit, minmax(7.5rem, 1fr)); gap: .75rem; align-items: start }
dialog.roomy[open] { width: 50rem }
.changes ul { display: grid; gap: .25rem; margin: 0; padding: 0; list-style: none; overflow-wrap: anywhere }
.adults > li { align-items: center; column-gap: .5rem }
.short-form { max-width: 28rem }

/* Each team has a color. Whatever is drawn in it uses the tint behind the ink. */
.color-purple { --team: #7c4dcc }
.color-blue { --team: #2f6fd6 }
.color-teal { --team: #0e9494 }
.color-green { --team: #3f9635 }
.color-gold { --team: #c79a08 }
.color-orange { --team: #e06c1b }
.color-red { --team: #cf3535 }
.color-pink { --team: #d1489a }
.color-gray { --team: #6b7280 }
[class*="color-"] {
  --team-tint: color-mix(in srgb, var(--team) 17%, var(--card));
  --team-ink: color-mix(in srgb, var(--team) 40%, var(--foreground));
}

.team { display: inline-block; padding: .1rem .6rem; border-radius: 1rem; font-size: .85rem; font-weight: 600; white-space: nowrap; color: var(--team-ink); background: var(--team-tint) }
.badges { display: flex; flex-wrap: wrap; gap: .3rem; margin-top: .2rem }
.badges .team { white-space: normal }
.choices { display: flex; flex-flow: row wrap; gap: .5rem }
.choice { padding: .3rem .6rem; border: 1px solid var(--border); border-radius: var(--radius) }
.choice:has(:checked) { border-color: var(--team, var(--primary)); background: var(--team-tint, var(--accent)) }
.swatch input { appearance: none; width: 1.9rem; height: 1.9rem; border: 0; border-radius: 50%; background: var(--team) }
.swatch input:checked { box-shadow: 0 0 0 2px var(--card), 0 0 0 4px var(--team) }

/* One hour in a week's grid. */
.tile { position: relative; display: grid; place-content: start stretch; gap: .15rem; width: 100%; padding: .5rem .6rem; border: 1px dashed var(--border); border-radius: var(--radius); font-size: .85rem; text-align: start; overflow-wrap: anywhere }
.tile time { font-weight: 600; font-variant-numeric: tabular-nums }
.tile.held { border: 1px solid transparent; color: var(--team-ink); background: var(--team-tint) }
.tile.held time { font-weight: 400 }
.tile .corner { position: absolute; inset: .15rem .15rem auto auto; color: var(--muted-foreground) }
.tile dialog { font-size: var(--font-size) }
.tile.past { color: var(--muted-foreground); filter: saturate(.3) }

@media (max-width: 40rem) {
  .stats { row-gap: .6rem }
  .stats dd { font-size: 1.3rem }
}

@media print {
  .screen-only, .shell > header { display: none }
}

.sign-in { width: 100%; max-width: 24rem; margin-inline: auto }
.signed-out { visibility: hidden }
.sign-in-again { width: 26rem; border: 0; background: none; box-shadow: none }
.sign-in-again[open] { display: grid; gap: 1rem }
.sign-in-again > .row { order: -1 }
.sign-in-again::backdrop { background: var(--background) }
fieldset[name=code] { display: contents }
