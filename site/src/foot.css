.prop { position: absolute; top: 0; width: 1px; visibility: hidden }

@media print {
  .prop { display: none }
}
