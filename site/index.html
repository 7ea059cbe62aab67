<!doctype html>
<html lang="en" class="dark">
<head>
  <meta charset="utf-8">
  <meta name="viewport" content="width=device-width, initial-scale=1">
  <title>Was That a Bid</title>
  <meta name="description" content="A deduction game. Work out each fidgeting collector's secret signal, then run the auction and catch every bid.">
  <link rel="icon" href="/icon.svg">
  %SCRIPTS%
  %STYLES%
</head>
<body></body>
</html>
