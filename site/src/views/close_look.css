select { width: auto; }
.triptych { height: clamp(130px, 26vw, 290px); }

ul {
  display: grid;
  grid-template-columns: repeat(3, 1fr);
  gap: 10px;
  margin: 0;
  padding: 0;
  color: var(--muted-foreground);
  font-size: 0.88rem;
  list-style: none;
  text-align: center;
}

li { margin: 0; }
