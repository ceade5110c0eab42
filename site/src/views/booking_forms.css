#need {
  display: grid;
  justify-items: start;
  gap: 0.3rem;
  overflow-wrap: anywhere;
}

#need p {
  margin: 0;
}
