.shutter { position: absolute; inset: 0; overflow: hidden; }

/* The iris is a clear circle, whose shadow darkens the rest of the picture. */
.iris {
  position: absolute;
  aspect-ratio: 1;
  translate: -50% -50%;
  border-radius: 50%;
  box-shadow: 0 0 0 2000px rgb(12 12 11 / 0.82), inset 0 0 12px 4px rgb(12 12 11 / 0.82);
}

@media (prefers-reduced-motion: no-preference) {
  .iris { transition: width 0.45s ease-out, left 0.2s ease-out, top 0.2s ease-out; }
}

button, button:hover { position: absolute; bottom: 0; height: auto; background: none; cursor: pointer; transition: none; }
button:focus-visible { outline: none; }
.silhouette { position: absolute; }

/* The focus ring goes around the diner's sign. */
button:focus-visible::after { content: ""; position: absolute; inset: auto 0 0; aspect-ratio: 116 / 64; border: 2px solid white; }
