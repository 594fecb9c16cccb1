part flowers on plant (easy)
part petals on flowers (easy)
feature habit on plant (moderate): upright, creeping
feature petal colour on petals (easy): violet, white, yellow
measure petal length on petals (easy): mm

genus Viola
  habit: upright
  petal colour: violet

species Viola odorata
  habit: creeping
  petal colour: violet or white
species Viola lutea
  petal colour: yellow
species Viola riviniana
  petal length: 15-22
species Viola reichenbachiana
  petal length: 9-13
