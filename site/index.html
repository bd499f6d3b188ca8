<!doctype html>
<html lang="en">
<head>
  <meta charset="utf-8">
  <meta name="viewport" content="width=device-width, initial-scale=1">
  <title>Call the Juggler’s Throws</title>
  <meta name="description" content="Watch a juggler loop shoes and turnips, then rebuild her pattern from memory.">
  <link rel="icon" href="/icon.svg">
  %SCRIPTS%
  %STYLES%
</head>
<body></body>
</html>
