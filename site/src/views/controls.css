select, input, button { height: 1.9rem; min-height: 0; padding-block: 0; }

.stepper { display: inline-flex; flex: none; }
.stepper button { width: 2rem; padding: 0; border: 1px solid var(--input); }
.stepper button:first-child { border-start-end-radius: 0; border-end-end-radius: 0; }
.stepper button:last-child { border-start-start-radius: 0; border-end-start-radius: 0; }

.stepper input {
  width: 3.1rem;
  margin-inline: -1px;
  padding: 0;
  border-radius: 0;
  appearance: textfield;
  font-weight: 600;
  text-align: center;
}

.stepper input::-webkit-inner-spin-button { appearance: none; }

@media (pointer: coarse) {
  select, input, button { height: 2.6rem; }
  .stepper button { width: 2.6rem; }
}
