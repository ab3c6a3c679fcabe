<!doctype html>
<html lang="en">
<head>
  <meta charset="utf-8">
  <meta name="viewport" content="width=device-width, initial-scale=1">
  <meta name="description" content="Conduct a village choir that has floated to the height of its voices.">
  <link rel="icon" href="/icon.svg">
  <title>Basses in the Rafters</title>
  %SCRIPTS%
  %STYLES%
</head>
<body></body>
</html>
