<!doctype html>
<html lang="en">
<head>
  <meta charset="utf-8">
  <meta name="viewport" content="width=device-width, initial-scale=1">
  <title>Tire Audit</title>
  <meta name="description" content="Compare the tires on record for a fleet with those in the yard, and reconstruct the unlogged swaps.">
  <link rel="icon" href="icon.svg">
  %SCRIPTS%
  %STYLES%
</head>
<body></body>
</html>
