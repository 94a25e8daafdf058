<!doctype html>
<html lang="en">
<head>
  <meta charset="utf-8">
  <meta name="viewport" content="width=device-width, initial-scale=1">
  <title>Both Sides of the Paper</title>
  <meta name="description" content="Fold one square of paper, red on one side and white on the other, until it shows the picture on the card.">
  <meta name="theme-color" content="#131c2e">
  <link rel="icon" href="/icon.svg">
  %SCRIPTS%
  %STYLES%
</head>
<body></body>
</html>
