<!doctype html>
<html lang="en">
<head>
  <meta charset="utf-8">
  <meta name="viewport" content="width=device-width, initial-scale=1">
  <title>Raise a Barn of Words</title>
  <meta name="description" content="Cross words as beams, peg them at shared letters, and see whether the frame holds.">
  %SCRIPTS%
  %STYLES%
</head>
<body></body>
</html>
