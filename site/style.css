@import "stet/look";

/* The build works out the page's colors from this one. */
@palette { color: #9a4524; gray: warm }

:root {
  --radius: 0.7rem;
  --font-size: 16px;
  --font-heading: "Iowan Old Style", "Palatino Linotype", Palatino, Georgia, serif;
}

.brand { font-family: var(--font-heading); font-size: 1.15rem }

h2 { font-family: var(--font-heading); font-size: 1.3rem }
main section { border-top: 1px solid var(--border) }
.panel > section:first-child { border-top: 0 }
.stack > :not(:first-child):is(h2, section) { margin-top: 1.25rem }
.list > li { flex-wrap: wrap; align-items: center; gap: 0.4rem 0.75rem }
.list > li > div { flex: 1 1 9rem }
.list small { white-space: normal; overflow-wrap: anywhere }
.stats { grid-template-columns: repeat(3, 1fr) }
dialog form > p { margin: 0 }
.list > li > :is(.row, button) { margin-inline-start: auto }
.circles .row { --gap: 0.5rem 1.25rem }
.picker { display: grid; gap: 0.35rem }
.picker input { width: 100% }
@media (min-width: 56rem) {
  .with-aside, .aside-first { display: grid; align-items: start; gap: 2.5rem }
  .with-aside { grid-template-columns: 1fr 25rem }
  .aside-first { grid-template-columns: 22rem 1fr }
}

.short-form { max-width: 28rem }
.inline-form { display: flex; flex-wrap: wrap; align-items: end; gap: 0.75rem; max-width: 44rem }
.inline-form > button { align-self: end }
.inline-form > div { flex: 1 1 14rem }

.avatar.remembered { display: inline-grid; place-items: center; background: var(--muted); color: var(--muted-foreground) }
.count { min-width: 1.3em; padding-inline: 0.3em; border-radius: 1em; background: var(--primary); color: var(--primary-foreground); font-size: 0.75rem; line-height: 1.3rem; text-align: center }
@media (max-width: 48rem) {
  nav a { position: relative }
  .count { position: absolute; top: 0.1rem; inset-inline-start: 56% }
}
.to-answer { margin-bottom: 1.75rem; border-color: var(--primary); background: color-mix(in oklab, var(--primary) 6%, var(--card)) }

/* Someone's portrait, with their name beside it */
.who { display: flex; align-items: center; gap: 0.7rem; min-width: 0; color: inherit; text-decoration: none }
.who > span:not(.avatar) { display: grid; min-width: 0; overflow-wrap: anywhere; line-height: 1.3 }
.who .avatar { width: 2.5rem; height: 2.5rem; flex: none }
.who b { font-family: var(--font-heading); font-size: 1.1rem; font-weight: 600 }
.who small { color: var(--muted-foreground) }
a.who:hover b { color: var(--primary-text); text-decoration: underline }
.who.large { gap: 1rem }
.who.large .avatar { width: 4rem; height: 4rem; font-size: 1.4rem }

/* The directory */
.tools input { width: 15rem; flex: 1 }
.entries { display: grid; grid-template-columns: repeat(auto-fill, minmax(min(17rem, 100%), 1fr)); gap: 0.8rem; margin: 0; padding: 0; list-style: none }
.entries > li { display: grid; align-content: start; gap: 0.8rem; padding: 1.1rem; border-radius: 1rem; break-inside: avoid }
.entries > .without { border: 1px dashed var(--border) }
.contact { display: grid; gap: 0.35rem; margin: 0; padding: 0; list-style: none }
.contact li { display: grid; grid-template-columns: auto 1fr; justify-items: start; column-gap: 0.6rem; overflow-wrap: anywhere }
.contact svg { margin-top: 0.2em; color: var(--muted-foreground) }
.contact a { text-decoration: none }
.contact address { font-style: normal; white-space: pre-line }
.contact .care-of { grid-column: 2; color: var(--muted-foreground) }
.first-steps { display: grid; grid-template-columns: repeat(auto-fit, minmax(14rem, 1fr)); gap: 1rem; padding: 1.1rem; border-radius: var(--radius); background: color-mix(in oklab, var(--primary) 8%, var(--background)); list-style: none }
.first-steps li { display: flex; gap: 0.6rem }
.first-steps svg { flex: none; width: 1.4rem; height: 1.4rem; color: var(--primary-text) }
.first-steps a { font-weight: 600 }
.first-steps small { display: block; color: var(--muted-foreground) }
.first-steps .done a { color: var(--muted-foreground); text-decoration: none }
@media print { .tools, .first-steps { display: none } }

/* The way from the reader to a relative */
.chain { display: grid; gap: 1.1rem; margin: 0; padding: 0; list-style: none }
.chain li { position: relative }
.chain li + li::before { content: ""; position: absolute; inset-inline-start: 1.2rem; bottom: 100%; height: 1.1rem; border-inline-start: 2px solid var(--border) }

/* The diagram. Its boxes and its key share these colors. */
.member, .legend li { --fill: var(--card); --edge: color-mix(in oklab, var(--muted-foreground) 50%, var(--card)); --ink: var(--foreground) }
:is(.member, li).mark-you { --fill: var(--primary); --edge: var(--primary); --ink: var(--primary-foreground) }
:is(.member, li).mark-address { --fill: light-dark(#cfe6c8, #27452a); --edge: light-dark(#4c8347, #6fae6b) }
:is(.member, li).mark-other { --fill: light-dark(#fbf0cd, #453b1a); --edge: light-dark(#c09a2e, #b3953d) }
:is(.member, li).mark-blocked { --edge: var(--destructive) }
:is(.member, li).mark-remembered { --fill: var(--muted); --edge: var(--muted-foreground) }
.tree-frame { height: max(22rem, calc(100dvh - var(--look-bars) - 13rem)); border: 1px solid var(--border); border-radius: var(--radius); background: var(--card); overflow: hidden }
.tree { margin-inline: auto }
.tree path { fill: none; stroke: color-mix(in oklab, var(--muted-foreground) 65%, var(--card)); stroke-width: 1.6 }
.tree path.partners { stroke: var(--primary); stroke-width: 3.5; stroke-linejoin: round }
.tree circle { fill: var(--primary) }
.member { text-decoration: none }
.member rect { fill: var(--fill); stroke: var(--edge); stroke-width: 1.5 }
.member.mark-remembered rect { stroke-dasharray: 2 4; stroke-linecap: round }
.member.mark-blocked .name { text-decoration: line-through }
.member:is(.center, :hover, :focus-visible) rect { stroke: var(--primary); stroke-width: 3; stroke-dasharray: none }
.member text { fill: var(--ink); text-anchor: middle; font-size: 11px }
.member .name { font-family: var(--font-heading); font-size: 15.5px; font-weight: 600 }
.legend { display: flex; flex-wrap: wrap; gap: 0.3rem 1.2rem; margin: 0; padding: 0; list-style: none; font-size: 0.875rem; color: var(--muted-foreground) }
.legend li { display: flex; align-items: center; gap: 0.4rem }
.legend li::before { content: ""; width: 1.3rem; height: 0.9rem; border: 1.5px solid var(--edge); border-radius: 0.3rem; background: var(--fill) }
.legend .mark-remembered::before { border-style: dotted }

/* Choosing a circle */
.circle-dialog { width: min(50rem, 100% - 2rem); max-width: none }
.circle-dialog .columns { --column-width: 17rem; --gap: 1.5rem }
.kinds label { align-items: start; padding: 0.55rem 0.7rem; border: 1px solid var(--border); border-radius: var(--radius) }
.kinds label:has(:checked) { border-color: var(--primary); background: color-mix(in oklab, var(--primary) 6%, transparent) }
.kinds input { margin-top: 0.2rem }
.kinds small { display: block; color: var(--muted-foreground); font-weight: 400 }
.details { display: flex; flex-flow: row wrap; gap: 0.5rem 1.25rem }
.preview { display: grid; align-content: start; gap: 0.4rem; min-height: 7rem; padding: 0.9rem; border-radius: var(--radius); background: var(--muted) }
.preview p { max-height: 9rem; overflow: auto }
.preview small { color: var(--muted-foreground) }

/* A page that has only one thing to say. */
.notice { display: grid; justify-items: center; gap: 1rem; max-width: 34rem; margin: 14vh auto 0; padding: 1rem; text-align: center }
.notice > * { margin: 0 }
.notice > svg { width: 3rem; height: 3rem; color: var(--primary-text) }

/* Signing in */
.welcome {
  display: grid;
  grid-template-columns: repeat(auto-fit, minmax(min(20rem, 100%), 1fr));
  align-content: center;
  align-items: center;
  gap: 2rem 4rem;
  max-width: 62rem;
  min-height: 100dvh;
  margin-inline: auto;
  padding: 1.5rem;
}
.welcome .brand { display: flex; align-items: center; gap: 0.5rem; font-weight: 600 }
.welcome .brand svg { width: 1.8rem; height: 1.8rem; color: var(--primary-text) }
.welcome h1 { font-size: clamp(1.8rem, 4vw, 2.7rem); line-height: 1.15 }
.welcome ol { display: grid; gap: 0.6rem; padding-inline-start: 1.3rem; color: var(--muted-foreground) }
.welcome b { color: var(--foreground); font-weight: 600 }
.sign-in { width: 100%; max-width: 24rem; margin-inline: auto }
.signed-out { visibility: hidden }
.sign-in-again { width: 26rem; border: 0; background: none; box-shadow: none }
.sign-in-again[open] { display: grid; gap: 1rem }
.sign-in-again > .row { order: -1 }
.sign-in-again::backdrop { background: var(--background) }
fieldset[name=code] { display: contents }
