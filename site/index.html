<!doctype html>
<html lang="en">
<head>
  <meta charset="utf-8">
  <meta name="viewport" content="width=device-width, initial-scale=1">
  <title>Years of Experience</title>
  <meta name="description" content="Turn overlapping jobs, courses and side work into honest totals for each skill, and see the gaps that each résumé draft leaves.">
  %SCRIPTS%
  %STYLES%
</head>
<body></body>
</html>
