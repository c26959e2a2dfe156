<!doctype html>
<html lang="en">
<head>
  <meta charset="utf-8">
  <meta name="viewport" content="width=device-width, initial-scale=1">
  <title>Eggs That Stay on Course</title>
  <meta name="description" content="An ostrich hatchery dashboard. Draw boxes over egg weight curves to see which pens, trays and outcomes they belong to.">
  <link rel="icon" href="/egg.svg">
  %SCRIPTS%
  %STYLES%
</head>
<body></body>
</html>
