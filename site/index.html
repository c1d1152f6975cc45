<!doctype html>
<html lang="en">
<head>
  <meta charset="utf-8">
  <meta name="viewport" content="width=device-width, initial-scale=1">
  <title>Go and Borrow Butter</title>
  <meta name="description" content="Write an errand for a baker’s apprentice who does precisely what he’s told.">
  <link rel="icon" href="/butter.svg">
  %SCRIPTS%
  %STYLES%
</head>
<body></body>
</html>
