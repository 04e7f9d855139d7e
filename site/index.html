<!doctype html>
<html lang="en">
<head>
  <meta charset="utf-8">
  <meta name="viewport" content="width=device-width, initial-scale=1">
  <title>Two Geese and a Stick</title>
  <meta name="description" content="A deduction puzzle. Work out where two geese flew from the chatter of the turtle who hangs between them.">
  <link rel="icon" href="icon.svg">
  %SCRIPTS%
  %STYLES%
</head>
<body></body>
</html>
