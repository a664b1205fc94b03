<!doctype html>
<html lang="en">
<head>
  <meta charset="utf-8">
  <meta name="viewport" content="width=device-width, initial-scale=1">
  <title>The Laughing Machine</title>
  <meta name="description" content="Play giggles, wheezes and belly laughs on a cartoon singer who keeps running out of breath.">
  %SCRIPTS%
  %STYLES%
</head>
<body></body>
</html>
