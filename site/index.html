<!doctype html>
<html lang="en" class="dark">
<head>
  <meta charset="utf-8">
  <meta name="viewport" content="width=device-width, initial-scale=1">
  <meta name="description" content="Turn polarizing filters round clear mica, work out each flake from its colors, and unveil a stained-glass window.">
  <title>Colors in Clear Mica</title>
  %SCRIPTS%
  %STYLES%
</head>
<body></body>
</html>
