@import "stet/look";

/* The build works out the page's colors from this one. */
@palette { color: #9a4524; gray: warm }

:root {
  --radius: 0.7rem;
  --font-size: 16px;
  --font-heading: "Iowan Old Style", "Palatino Linotype", Palatino, Georgia, serif;
}

.brand { font-family: var(--font-heading); font-size: 1.15rem }
.brand svg { color: var(--primary-text) }

.short-form { max-width: 28rem }
.inline-form { display: flex; flex-wrap: wrap; align-items: end; gap: 0.75rem }
.inline-form > div { flex: 1 1 14rem }

.avatar.remembered { display: inline-grid; place-items: center; background: var(--muted); color: var(--muted-foreground) }
.count { min-width: 1.3em; padding-inline: 0.3em; border-radius: 1em; background: var(--primary); color: var(--primary-foreground); font-size: 0.75rem; line-height: 1.3rem; text-align: center }
.to-answer { border-color: var(--primary); background: color-mix(in oklab, var(--primary) 6%, var(--card)) }

/* Choosing a circle */
.circle-dialog { width: min(50rem, 100% - 2rem); max-width: none }
.circle-dialog .columns { --column-width: 17rem; --gap: 1.5rem }
.kinds label { align-items: start; padding: 0.55rem 0.7rem; border: 1px solid var(--border); border-radius: var(--radius) }
.kinds label:has(:checked) { border-color: var(--primary); background: color-mix(in oklab, var(--primary) 6%, transparent) }
.kinds input { margin-top: 0.2rem }
.kinds small { display: block; color: var(--muted-foreground); font-weight: 400 }
.details { display: flex; flex-flow: row wrap; gap: 0.5rem 1.25rem }
.preview { display: grid; align-content: start; gap: 0.4rem; min-height: 7rem; padding: 0.9rem; border-radius: var(--radius); background: var(--muted) }
.preview p { max-height: 9rem; overflow: auto }
.preview small { color: var(--muted-foreground) }

/* A page that has only one thing to say. */
.notice { max-width: 34rem; margin: 18vh auto 0; padding: 1rem; text-align: center; align-items: center; justify-items: center }
.notice > svg { width: 3rem; height: 3rem; color: var(--primary-text) }

/* Signing in */
.welcome {
  display: grid;
  grid-template-columns: repeat(auto-fit, minmax(min(20rem, 100%), 1fr));
  align-content: center;
  align-items: center;
  gap: 2rem 4rem;
  max-width: 62rem;
  min-height: 100dvh;
  margin-inline: auto;
  padding: 1.5rem;
}
.welcome .brand { display: flex; align-items: center; gap: 0.5rem; font-weight: 600 }
.welcome h1 { font-size: clamp(1.8rem, 4vw, 2.7rem); line-height: 1.15 }
.welcome ol { display: grid; gap: 0.6rem; padding-inline-start: 1.3rem; color: var(--muted-foreground) }
.welcome b { color: var(--foreground); font-weight: 600 }
.sign-in { width: 100%; max-width: 24rem; margin-inline: auto }
.signed-out { visibility: hidden }
.sign-in-again { width: 26rem; border: 0; background: none; box-shadow: none }
.sign-in-again[open] { display: grid; gap: 1rem }
.sign-in-again > .row { order: -1 }
.sign-in-again::backdrop { background: var(--background) }
fieldset[name=code] { display: contents }
