.handovers { max-width: 46rem }
.year { max-width: 12rem }
