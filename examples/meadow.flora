# Some meadow and hedge plants. The descriptions are simplified, so don't take them into the field.

part leaves on plant (easy)
part flowers on plant (easy)
part petals on flowers (easy)
part sepals on flowers (easy)

feature habit on plant (easy): upright, creeping, twining
measure height on plant (easy): cm
feature stem on plant (moderate): hairy, hairless
feature leaf shape on leaves (easy): heart-shaped, lance-shaped, deeply lobed, fern-like
feature leaf arrangement on leaves (easy): alternate, opposite
feature petal colour on petals (easy): yellow, white, pink, violet
measure petal length on petals (easy): mm
feature sepal posture on sepals (moderate): spreading, bent back
feature scent on flowers (moderate): sweet, faint
feature seed surface on plant (hard): smooth, pitted

genus Ranunculus
  habit: upright
  stem: hairy
  leaf shape: deeply lobed
  leaf arrangement: alternate
  petal colour: yellow
  sepal posture: spreading
  seed surface: smooth

species Ranunculus acris
  height: 30-100
  petal length: 6-14

species Ranunculus bulbosus
  height: 10-40
  petal length: 9-15
  sepal posture: bent back
  seed surface: pitted

species Ranunculus repens
  habit: creeping
  height: 10-50
  petal length: 6-12

species Ranunculus auricomus
  height: 15-40
  stem: hairless
  petals: present or absent  # They often fail to develop.
  petal length: 5-10

species Ranunculus flammula
  habit: upright or creeping
  height: 10-50
  stem: hairless
  leaf shape: lance-shaped
  petal length: 4-8

genus Viola
  habit: upright
  height: 5-20
  stem: hairless
  leaf shape: heart-shaped
  leaf arrangement: alternate
  petal colour: violet
  scent: faint

species Viola odorata
  habit: creeping
  stem: hairy
  petal colour: violet or white
  scent: sweet

species Viola riviniana
  petal length: 14-22

species Viola reichenbachiana
  petal length: 9-13

genus Stellaria
  habit: upright
  stem: hairless
  leaf shape: lance-shaped
  leaf arrangement: opposite
  petal colour: white

species Stellaria holostea
  height: 15-60
  petal length: 8-15

species Stellaria graminea
  height: 20-80
  petal length: 3-6

genus Cuscuta
  habit: twining
  leaves: absent
  petal colour: pink or white

species Cuscuta epithymum

genus Pteridium
  habit: upright
  leaf shape: fern-like
  flowers: absent

species Pteridium aquilinum
  height: 50-200
