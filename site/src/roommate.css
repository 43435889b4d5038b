.hero { display: grid; justify-items: center; gap: .6rem; padding: 2.5rem 1.25rem; background: var(--tint); text-align: center; overflow-wrap: anywhere }
.hero > * { margin: 0 }
.hero .about { margin-block: .25rem .75rem; font: italic 1.2rem / 1.5 var(--font-heading) }
.faces { display: flex }
.face { width: 4.5rem; height: 4.5rem; margin-inline: -.4rem; border: 3px solid var(--card); font-size: 1.4rem }
