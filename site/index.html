<!doctype html>
<html lang="en">
<head>
  <meta charset="utf-8">
  <meta name="viewport" content="width=device-width, initial-scale=1">
  <title>Glass Flower Synthesizer</title>
  <meta name="description" content="Bundle colored glass rods into a flower, and play its cross section.">
  %SCRIPTS%
  %STYLES%
</head>
<body></body>
</html>
