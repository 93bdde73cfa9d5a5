.losses {
  display: flex;
  align-items: center;
  justify-content: space-between;
  gap: 0.5rem;
  margin: 0 var(--gutter) 0.6rem;
  padding: 0.4rem 0.4rem 0.4rem 0.8rem;
  border-left: 3px solid var(--rust);
  background: var(--raised);
}

p {
  margin: 0;
  font-size: 1rem;
}
