.toppers { border: 0 }
.toppers summary { padding-block: 0.25rem }
.votes { white-space: nowrap }
