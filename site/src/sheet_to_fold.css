.pages { display: grid; grid-template-columns: repeat(auto-fit, minmax(min(17rem, 100%), 1fr)); gap: 1rem; margin-top: 1.1rem }

@media print {
  .to-fold:not(.chosen), .to-fold header { display: none }
  .to-fold { padding: 0 }
  .pages { display: block; margin: 0 }
}
