<!doctype html>
<html lang="en">
<head>
  <meta charset="utf-8">
  <meta name="viewport" content="width=device-width, initial-scale=1">
  <title>Webcomic Buffer Log</title>
  <meta name="description" content="A coloring team’s daily tally of panels, and the cushion of finished episodes that it adds up to.">
  <link rel="icon" href="/icon.svg">
  %SCRIPTS%
  %STYLES%
</head>
<body></body>
</html>
