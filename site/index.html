<!doctype html>
<html lang="en">
<head>
  <meta charset="utf-8">
  <meta name="viewport" content="width=device-width, initial-scale=1">
  <title>Nights Stranded Between Guests</title>
  <meta name="description" content="A guesthouse dashboard that finds the gaps too short to sell, and the shuffles that would have made space.">
  <link rel="icon" href="/icon.svg">
  %SCRIPTS%
  %STYLES%
</head>
<body></body>
</html>
