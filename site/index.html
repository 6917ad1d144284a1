<!doctype html>
<html lang="en">
<head>
  <meta charset="utf-8">
  <meta name="viewport" content="width=device-width, initial-scale=1">
  <title>Sleepers in the Fountain</title>
  <meta name="description" content="Hatch water fleas from old mud, and recruit their ancestors to help them survive.">
  %SCRIPTS%
  %STYLES%
</head>
<body></body>
</html>
