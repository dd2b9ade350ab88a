.console { max-width: 1560px; margin-inline: auto; padding: 0 20px 32px }

main {
  display: grid;
  grid-template: "ride desk" auto "figures desk" 1fr / minmax(0, 1fr) 330px;
  gap: 14px;
  align-items: start;
}

.ride {
  grid-area: ride;
  overflow: hidden;
  border: 1px solid var(--edge);
  border-radius: 14px;
  background: var(--panel);
}

.desk {
  grid-area: desk;
  display: grid;
  grid-template-columns: repeat(auto-fit, minmax(min(300px, 100%), 1fr));
  gap: 14px;
}

.figures { grid-area: figures; display: grid; grid-template-columns: repeat(2, minmax(0, 1fr)); gap: 14px }

.full-width { grid-column: 1 / -1; gap: 16px }

@media (max-width: 700px) {
  .figures { grid-template-columns: minmax(0, 1fr) }
}

@media (max-width: 1020px) {
  .console { padding-inline: 10px }
  main { grid-template: "ride" "desk" "figures" / minmax(0, 1fr) }
}
