@import "stet/look";

@palette { color: #1f5c8b; gray: warm; buttons: ink }

/* Newsprint and four pens: yellow for news, coral for changes, blue for earlier versions, and violet
   for later ones that she hasn't read. */
:root {
  --serif: "Iowan Old Style", Charter, "Bitstream Charter", Georgia, "Liberation Serif", serif;
  --font-heading: var(--serif);
  --radius: 6px;

  --paper: light-dark(#faf7f0, #171512);
  --sheet: light-dark(#fffefb, #201d19);
  --fresh: light-dark(#f5c518, #e9bd2a);
  --fresh-wash: light-dark(#fdf0b0, #4a3e10);
  --changed: light-dark(#e8563a, #f4755b);
  --changed-wash: light-dark(#ffddd2, #55261c);
  --changed-text: light-dark(#a32c14, #ffb4a3);
  --earlier: light-dark(#8fa9c9, #6f8bb0);
  --earlier-wash: light-dark(#e2ebf6, #26323f);
  --earlier-text: light-dark(#35557d, #b5cbe8);
  --later-wash: light-dark(#f1e9fb, #30253f);
  --later-text: light-dark(#6534a8, #d3b8f7);
  --repeat: light-dark(#d9d3c6, #443f37);
  --repeat-text: light-dark(#767065, #918a7e);
}

html,
body {
  background: var(--paper);
}

h1,
h2,
p {
  margin: 0;
}

h1,
h2 {
  font-family: var(--serif);
  font-weight: 700;
}

h1 {
  font-size: clamp(1.7rem, 4vw, 2.5rem);
  line-height: 1.1;
  letter-spacing: -0.02em;
  text-wrap: balance;
}

.standfirst {
  margin-top: 0.4rem;
  font: italic 1.15rem / 1.4 var(--serif);
  color: var(--muted-foreground);
}

.form-screen {
  max-width: 44rem;
  margin-inline: auto;
}

.copy {
  font: 1.19rem / 1.65 var(--serif);
  overflow-wrap: anywhere;
}

mark {
  padding: 0.08em 0.12em;
  border-radius: 0.2em;
  background: var(--fresh-wash);
  color: inherit;
  box-decoration-break: clone;
  -webkit-box-decoration-break: clone;
}

mark.changed { background: var(--changed-wash); }
mark.earlier { background: var(--earlier-wash); }

.swatch {
  display: inline-block;
  width: 0.8rem;
  height: 0.55rem;
  border-radius: 2px;
  background: var(--fresh);
  transition: background-color 0.5s;
}

.swatch.changed { background: var(--changed); }
.swatch.earlier { background: var(--earlier); }
.swatch.repeat { background: var(--repeat); }
.swatch.read { background: var(--foreground); }

.flag {
  padding: 0.1rem 0.5rem;
  border-radius: 1rem;
  background: var(--changed-wash);
  color: var(--changed-text);
  font-weight: 600;
}

.flag.earlier {
  background: var(--earlier-wash);
  color: var(--earlier-text);
}

@media (prefers-reduced-motion: reduce) {
  * {
    transition: none !important;
    animation: none !important;
  }
}
