/* It keeps clear of the tabs and the toasts. At first it waits outside the window, so that quick
   work doesn't make it flash. */
.work-bar {
  --outside: calc(100% + 2rem);
  position: fixed;
  z-index: 10;
  inset: auto 24rem 1rem 1.5rem;
  display: flex;
  align-items: center;
  gap: 0.75rem;
  max-width: 28rem;
  padding: 0.7rem 0.9rem;
  border: 1px solid var(--primary);
  border-radius: 0.7rem;
  background: color-mix(in oklab, var(--primary) 15%, var(--card));
  box-shadow: 0 0.2rem 0.8rem #0003;
  animation: arrive 0.15s 0.4s backwards;
}

@keyframes arrive {
  from { translate: 0 var(--outside) }
}

.spinner, button { flex: none }
p { flex: 1; margin: 0; overflow-wrap: anywhere }
small { display: block }

@media (max-width: 40rem) {
  .work-bar {
    --outside: calc(-100% - 2rem);
    inset: 0.2rem 0.2rem auto;
    gap: 0.5rem;
    padding: 0.25rem 0.5rem;
    font-size: 0.8rem;
    line-height: 1.2;
  }
}
