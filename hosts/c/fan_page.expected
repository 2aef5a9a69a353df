Build the page
  <body> is black
  <div class=banner> is black
  <h1 class=title> is black
  <em> is black
  <p> is black
Add .banner h1 { color: red }
  <h1 class=title> is red
  <em> is red
Add body { color: purple }
  <body> is purple
  <div class=banner> is purple
  <p> is purple
Add h1 { color: purple }
  nothing changes
Why is <h1 class=title> red?
  .banner h1 { color: red } wins
  h1 { color: purple } loses: the winning rule is more specific
  body { color: purple } on <body> loses: it's only inherited, and the winning rule matches the element directly
Change it to .banner .title { color: purple }
  <h1 class=title> is purple
  <em> is purple
