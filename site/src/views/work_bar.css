/* It waits above the window at first, so that quick work doesn't make it flash. */
.work-bar {
  position: fixed;
  z-index: 10;
  inset: 0.4rem 0.5rem auto;
  display: flex;
  align-items: center;
  gap: 0.75rem;
  max-width: 28rem;
  margin-inline: auto;
  padding: 0.4rem 0.5rem 0.4rem 0.9rem;
  border: 1px solid var(--primary);
  border-radius: 0.7rem;
  background: var(--card);
  box-shadow: 0 0.2rem 0.8rem #0003;
  animation: arrive 0.15s 0.4s backwards;
}

@keyframes arrive {
  from { translate: 0 calc(-100% - 2rem) }
}

.spinner, button { flex: none }
p { flex: 1; margin: 0; overflow-wrap: anywhere }
small { display: block }
