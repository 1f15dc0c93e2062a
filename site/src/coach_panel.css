/* Its height is steady, so that the pump's buttons don't move under the pointer. */
.coach { align-content: start; min-height: 11rem; border-color: #7a5a2a; }

header { display: flex; justify-content: space-between; align-items: center; }
label { display: flex; gap: 0.5rem; align-items: center; font-size: 0.85rem; font-weight: 400; }

ol { display: flex; gap: 3px; margin: 0; padding: 0; list-style: none; }
li {
  flex: auto;
  margin: 0;
  border-top: 3px solid #54443a;
  color: var(--muted-foreground);
  font-size: 0.75rem;
  text-align: center;
}
li[aria-current="step"] { border-color: #f0b34a; color: #f0b34a; }

.advice { line-height: 1.4; }

@media (width < 60rem) {
  .coach { order: -1; min-height: 9.5rem; }
  .coach:has(.advice) { position: sticky; top: 0; z-index: 2; }
}
