OWL A bird that does its homework at night
BEE It makes honey, and holds spelling contests
ICE Water, after a long cold think
SUN The nearest star
MAP A country, folded up
OAK An acorn, eventually
EGG It may have come before the chicken
KEY What a lock is waiting for
PEN It is mightier than the sword
FOG A cloud that has come down to see you
JAM Fruit in a jar, or cars in a street
WEB A spider's dining room
FOX It jumps over the lazy dog
NET A lot of holes, tied together
HAT A roof for one
TEA Leaves in hot water
EAR Where the body keeps its smallest bones
CAT It was both in the box and not
ARM It runs from shoulder to wrist
SKY The ceiling, outdoors
BELL It ends the lesson
DESK What your head is resting on
BOOK It has a spine, but no bones
RAIN What clouds are full of
NEST A bird's nursery
SALT It is easily mistaken for sugar
WOLF It blew down two houses out of three
LAMP Where a genie lives
FROG A tadpole, after graduating
SHIP It has a bow, but no arrows
MILK A mammal's first meal
ECHO It always has the last word
GOLD The metal whose symbol is Au
ZERO The mark that you are afraid of
KITE It flies on a leash
SNOW Rain, in its winter coat
ATOM It was once thought too small to split
MARS The red planet
HARP An angel's instrument
SEED A tree, before it starts
MAZE It is built for getting lost in
WIND Air in a hurry
COMB It has teeth, but never eats
VERB A doing word
LEAF Part of a tree, or of a book
CUBE It has six faces, and may be sugar
MOTH It can't resist a lamp
YAWN It is catching, in class
BONE One of 206 in your body
TIDE It comes in twice a day
CHALK It squeaks on the blackboard
CLOCK It has two hands, and neither will help you
RULER A monarch, twelve inches long
QUEEN The mother of every ant here
HONEY What bees do with flowers
SLEEP What you are doing, really
NIGHT It falls, but never breaks
RIVER It has a mouth and a bed
COMET A snowball with a tail
PIANO It has 88 keys, and opens nothing
GHOST A pupil who has been here far too long
CLOUD Rain that hasn't made up its mind
PAPER What the ants are walking on
CRUMB A feast, to an ant
EARTH The third planet
PRIME Like 2, 3, 5 and 7
ATLAS A book of maps
MOUSE It ran up the clock
APPLE A bribe for the teacher
STORM It has one eye, and a temper
