.keypad {
  display: grid;
  gap: 4px;
  user-select: none;
}

.keypad > div {
  display: flex;
  justify-content: center;
  gap: 4px;
}

.keypad button {
  min-width: 0;
  padding-inline: 0;
  touch-action: manipulation;
}

.letter, .erase, .gap {
  height: 2.3rem;
  min-height: 0;
  border-radius: 6px;
}

.letter {
  width: calc(10% - 3.6px);
  font: 700 1rem var(--font-heading);
}

.erase { width: 20% }
.gap, .segmented, .segmented button { flex: 1 }

/* On a phone the keys come straight under the dam, where no long verdict can move them. */
@media (max-width: 760px), (max-height: 520px) {
  .keypad { order: -2 }
}
