.playfield {
  display: grid;
  grid-template-columns: 16rem minmax(0, clamp(28rem, 100dvh - 6rem, 54rem)) 18rem;
  justify-content: center;
  padding: 0 1rem 0.75rem;
}

.beside {
  display: grid;
  grid-template-columns: minmax(0, 1fr);
  align-content: start;
  gap: 0.75rem;
  padding-top: 2.2rem;
}
