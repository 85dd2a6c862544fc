.switcher { border: 1px solid var(--border); }

.map-name {
  max-width: min(16rem, 28vw);
  overflow: hidden;
  font-weight: 600;
  text-overflow: ellipsis;
  white-space: nowrap;
}
