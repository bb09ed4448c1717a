<!doctype html>
<html lang="en">
<head>
  <meta charset="utf-8">
  <meta name="viewport" content="width=device-width, initial-scale=1">
  <title>The Biggest Possible Sofa</title>
  <meta name="description" content="Steer a foam block round a corner while the walls shave it down, and keep the largest sofa you can.">
  <link rel="icon" href="/icon.svg">
  %SCRIPTS%
  %STYLES%
</head>
<body></body>
</html>
