.piano { position: relative; height: clamp(4.5rem, 13dvh, 9rem); touch-action: none; user-select: none }

button {
  position: absolute;
  top: 0;
  display: flex;
  flex-direction: column;
  align-items: center;
  justify-content: end;
  gap: 0;
  min-width: 0;
  min-height: 0;
  padding: 0 0 0.35rem;
  border: 1px solid var(--background);
  border-radius: 0.2rem 0.2rem 0.6rem 0.6rem;
  background: linear-gradient(#b9b3d6, #f2eefb 22%, #e2ddf3);
  box-shadow: inset 0 -4px 0 #0002;
  color: #453d6b;
  font-size: 0.8rem;
  line-height: 1.15;
  touch-action: none;
}

/* The ring is inside the key, or its neighbors would cover it. */
button:focus-visible { outline: 3px solid #7c6bff; outline-offset: -5px }

small { color: inherit; font-size: 0.62rem }

.sharp { z-index: 1; background: linear-gradient(#171229, #372e60); color: #cdc6ec }

button[aria-pressed="true"] {
  background: linear-gradient(#f7ad26, var(--glow));
  box-shadow: 0 0 1.4rem #f7ad2699;
  color: #3a2500;
}

@media (hover: none) {
  b { display: none }
}
