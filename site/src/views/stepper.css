.stepper { display: flex; align-items: center }
output { min-width: 4.8rem; text-align: center; font-weight: 600; font-size: 0.9rem }
