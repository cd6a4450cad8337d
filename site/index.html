<!doctype html>
<html lang="en">
<head>
  <meta charset="utf-8">
  <meta name="viewport" content="width=device-width, initial-scale=1">
  <meta name="description" content="Feed a wild squirrel, watch her find her nuts from memory, and see a forest grow from the ones that she forgets.">
  <title>The Squirrel’s Pantry</title>
  <link rel="icon" href="/acorn.svg">
  %SCRIPTS%
  %STYLES%
</head>
<body></body>
</html>
