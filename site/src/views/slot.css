.slot {
  display: grid;
  grid-template-columns: 15px auto 1fr;
  grid-template-areas: "battery percent degrees" "battery duty duty" "battery serial watts";
  align-items: baseline;
  gap: 0 7px;
  box-sizing: border-box;
  height: 68px;
  padding: 6px 7px;
  border: 1px solid color-mix(in srgb, var(--tone) 40%, var(--well));
  border-radius: 8px;
  background: color-mix(in srgb, var(--tone) 7%, var(--well));
  line-height: 1.25;
  text-align: start;
  white-space: nowrap;
}

button.slot:hover { border-color: var(--ink) }
.slot[aria-pressed="true"] { outline: 2px solid var(--followed); outline-offset: 1px }
.slot.duty-fast { box-shadow: 0 0 12px -3px var(--tone) }
.slot.duty-recalled, .slot.duty-overheated {
  border-color: var(--tone);
  background: repeating-linear-gradient(135deg, color-mix(in srgb, var(--tone) 16%, var(--well)) 0 6px, var(--well) 6px 12px);
}
.slot.duty-empty { display: flex; align-items: center; justify-content: center; border: 1px dashed var(--idle) }
.duty-empty .duty, .duty-queued .duty { color: var(--dim) }

.percent { grid-area: percent; font-size: 17px; font-weight: 700; color: var(--ink) }
.degrees { grid-area: degrees; font-size: 12px; text-align: end; color: var(--dim) }
.degrees.warm { color: var(--hot); font-weight: 700 }
.duty { grid-area: duty; font-size: 11.5px; font-weight: 600; color: var(--tone) }
.serial, .watts { font-size: 10.5px; font-weight: 400; color: var(--dim) }
.serial { grid-area: 3 / 2 / auto / 4; justify-self: start }
.watts { grid-area: 3 / 2 / auto / 4; justify-self: end }

.battery { grid-area: battery; position: relative; align-self: stretch; overflow: hidden; border-radius: 4px; background: #1b2c3a }
.level { position: absolute; inset: auto 0 0; background: var(--tone); transition: height 0.3s linear }
.notch { position: absolute; left: 0; right: 0; height: 1px; background: #fff; opacity: 0.75 }

@media (prefers-reduced-motion: no-preference) {
  .charging .level { animation: glow 1.4s ease-in-out infinite }
}

@keyframes glow { 50% { opacity: 0.55 } }
