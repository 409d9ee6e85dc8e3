<!doctype html>
<html lang="en">
<head>
  <meta charset="utf-8">
  <meta name="viewport" content="width=device-width, initial-scale=1">
  <title>What to Pick Up Next</title>
  <meta name="description" content="A backlog narrowed, for one person, to the tickets that they could start today.">
  %SCRIPTS%
  %STYLES%
</head>
<body></body>
</html>
