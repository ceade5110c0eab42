.list {
  max-height: 18rem;
  overflow-y: auto;
}

li div {
  overflow-wrap: anywhere;
}

small {
  white-space: normal;
}
