h1 { overflow-wrap: anywhere }
dd { font-size: clamp(1.25rem, 2.6vw, 2rem) }
dd small {
  display: inline;
  font-size: 0.875rem;
  font-weight: 400;
  letter-spacing: 0;
  color: var(--muted-foreground);
}
.alert { font-size: 1rem; font-weight: 500 }
.alert.success { background: #00000045 }
.alert.danger { background: #b91c1c; color: white }
