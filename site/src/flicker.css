.flicker, .flicker div { position: absolute; inset: 0; pointer-events: none; }
.flicker { overflow: hidden; }

.flicker .grain { inset: -120px; background: url(/grain.svg); animation: grain 0.44s step-end infinite; }

/* The lamp varies by only a few percent, so that it never amounts to a flash. */
.lamp { background: black; opacity: 0; animation: lamp 1.3s step-end infinite; }

.scratches {
  background:
    linear-gradient(rgb(0 0 0 / 0.3), transparent 80%) 23% 0 / 1px 100% no-repeat,
    linear-gradient(transparent, rgb(255 255 255 / 0.6), transparent) 71% 0 / 1px 100% no-repeat,
    radial-gradient(closest-side, black, transparent) 58% 14% / 5px 8px no-repeat,
    radial-gradient(closest-side, black, transparent) 37% 61% / 6px 4px no-repeat;
  animation: scratches 5.3s step-end infinite;
}

@keyframes grain {
  25% { translate: 70px -40px; }
  50% { translate: -90px 30px; }
  75% { translate: 20px 100px; }
}

@keyframes lamp {
  9%, 52% { opacity: 0.035; }
  17%, 44%, 78% { opacity: 0.01; }
  30%, 87% { opacity: 0.05; }
  36%, 61%, 94% { opacity: 0; }
}

@keyframes scratches {
  3% { translate: 0.2% 9%; }
  6%, 38%, 74% { opacity: 0; }
  31% { opacity: 1; translate: 19% -6%; }
  34% { translate: 19.3% 12%; }
  68% { opacity: 1; translate: -13% 4%; }
  71% { translate: -13.2% -10%; }
}
