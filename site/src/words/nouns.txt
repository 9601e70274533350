abbey abbot ability abode abyss academy account acid acorn acre acrobat action actor actress adage
adder adobe adult advent adverb adze affair agate agency agenda agent agony aide airline airport
aisle album alcove alder ale alias alibi alien alley alloy almanac almond aloe alp alpaca altar alto
alum amateur amber amp amulet angel angler animal ankle ant ante antenna anthem anthill antique
antler anvil aorta ape apex aphid apiary apology app apple apricot apron arbor arcade archer archway
area arena aria ark armada armful armor armpit army aroma array arrival arrow art artery article
artisan artist ash aside asp aspect aspen asset aster athlete atlas atoll atom attic auction auger
auk aunt aura author auto autumn avenue average aviary avocado awl awning axiom axle azalea
babe baboon backer bacon badge bagel baker bakery balcony baler ball ballad ballet balloon ballot
balm balsa bamboo banana bandit bane bangle banjo banker banner banquet barb barber bard barley barn
baron barrel barrier barrow basil basin basket bass batch bath bathtub baton batten batter battery
bauble bayou bazaar beacon beagle beak beaker bean beard bearer beast beater beau beauty beaver
bedroom bee beech beef beehive beer beet beetle beggar being belief bell belle belly bench bender
benefit beret berry beta bevel bevy bias bib bible bicycle bidder biker bin binder biology birch
bird birdie birth biscuit bishop bit biter black blade blank blanket blazer blender blight blimp
blip blob bloc blog blond blonde blood blouse blower blue blurb boa boar boater bobbin bobcat body
boiler bonfire bongo bonnet bonus booklet boon boor booth borough bosom bottom bough boulder bounty
bouquet bout bower bowler boxer boy bra bracket brad brain bramble bran brandy brass brat bread
breadth breeze brewer briar brick bride brig brine brink bronco bronze brooch brook broom broth
brother brow brownie brunch brunt brute bucket buddy buffer buffet buggy bugle builder bulb bulk
bull bulldog bullet bum bumper bun bunker bunny bur bureau burger burglar burl burlap burner burr
burro bush bushel butcher butler butte buyer buzzard buzzer bye bylaw byre byte byway
cab cabbage cabin cabinet caboose cad caddy cadet cafe caller camel cameo camera camper campus canal
canary cancer candle candy cannon canoe canon canopy canteen canter canvas canyon cape caper capital
captain caption captive car caramel carat caravan carbon card career carol carp carpet carrier
carrot carter carton cartoon carver cascade cashew cashier casino cask casket castle cat catalog
catcher caveat cavern cavity cedar ceiling celery cell cellar cello census cent centre century
cereal chaff chalet chamber champ channel chap chapel chapter chariot charity charter chasm cheek
cheese cheetah chef chemist cherry cherub chest chick chicken chief chimney chimp chin chink chit
chive chock choice choir chord chore chorus chow chowder chum chump chunk church chute cicada cider
cigar cinder cinema circuit circus cistern citizen city clam clan clause clay cleaner cleat clef
cleft clerk client cliff climate climber clinic clipper clod closet closure cloth clout clove clover
clue cluster coal cob cobbler cobra cobweb cock cocoa coconut cocoon cod coda coffee coffin cog cola
cold collar college collie colon colony colour colt column coma combat combo comedy comet comic
comma common company compass compost concept concert conch condo condor cone contact content context
convoy cooker cookie cooler coop cooper coot cop copper copse coral cord core corn cornet corpse
corral cosmos costume cot cote cottage cotton couch cougar council counter country county coup coupe
coupon courier course cousin cove coven cow coward cowbell cowboy cowgirl cowl cowshed coyote crab
cracker crag crater crayon craze creator creed creek crepe crevice crew crib cricket crime critic
critter crock crocus croft crone crony crook crowbar crumb crust crutch crux crypt crystal cub cubit
cuckoo cud culprit cult culture culvert cupcake cupola cur curd curfew curio currant current curry
cursor curtain cushion cusp custard custom cutlet cutter cyclone cymbal cynic cypress cyst czar
dad daddy dado dagger dahlia dairy dais daisy dale dame damsel dancer danger day deacon dealer dean
dear death debit debt debtor debut decade decal decimal decor decoy decree deed defect defense
degree deity deli dell delta deluge demo demon den denim density dentist depot depth deputy derby
desk dessert detour deuce device devil dew diagram dialect dialog diamond diaper diary diesel diet
digger digit dignity dike dill dime dimple din diner ding dinghy dinner diode diploma dipper dirge
disc disco disease disk diva divan diver divot doctor doe doer dog dogma doily doll dollar dollop
dolly dolphin dolt domain dome donkey donor donut door doormat doorway dope dorm dory dough dove
dowel dowry dozen dragon drake dram drama drawer dray dreamer dresser driver droplet drought drove
drover druid drummer drunk dryer duchess duct dud dude due duet dugout duke dummy dunce dune dung
dungeon duo dusk duster duty duvet dyer dynamo dynasty
eagle ear earl earring earth earwig easel eater eave eclair eclipse economy eddy edict edition
editor eel effect effort ego egret eight eighty elder elegy element eleven elixir elk ell elm
embassy ember emblem emerald emir emotion emperor empire emu enamel encore ending enemy energy
engine enigma entity entree entry envoy enzyme eon epic episode epoch equator era eraser ermine
errand error essay essence estate estuary ether ethic euro eve evening event evil ewe ewer exam
example excess expanse expense expert expo extent extra eyeball eyebrow eyelash eyelet eyelid
fable fabric facade facet fact factor factory fad failure fair fairway fairy faith falcon family
famine fanfare fang fantasy farce farmer farrier fat fate father faucet faun fauna favour feat
feather fedora fee feeder feeler feeling feint feline fellow felon felt female femur fen fender
fennel fern ferret fete fever fiasco fiber fibre fiction fiddler fief fiend fiesta fife fifth fifty
fig fighter filler fillet filly fin final finale finance finch finder fir firefly fisher fissure
fist five fixer fixture fjord flagon flair flan flange flannel flask flat flax flea fleet flier
flight flipper flora florist flour flu flue fluid fluke flume flurry flute flyer foal fob fodder foe
folder folio folk folly font food fop forearm forest format formula fort forte fortune forty forum
fossil founder foundry fount four fourth fowl fox foyer framer franc fraud freak freckle freeway
freezer freight frenzy friar fridge friend frigate fright frill fritter frock frog frolic frond
front fruit fryer fugue funeral funk funnel fur furlong furnace fury futon future
gable gadget gaffe gaggle gait gal gala galaxy gale gallery galley gallon gambit gambrel game gamer
gamut gander gang gantry gap garage garb garland garlic garment garnet garret garter gas gasket gate
gateway gator gavel gazebo gazelle gecko geek gem gender gene general genie genius genre gent gerbil
germ gesture geyser ghost ghoul giant gibbon gig gill gimlet gin ginger giraffe girder girdle girl
girth gist giver gizmo glacier glade gland glass glen glider glitch glob globe glory glove glut
glyph gnat gnome gnu goal goalie goat goatee gob goblet goblin god goddess gold golfer gondola goner
gong good goody goon gopher gorilla gosling gospel gourd gown grain gram grammar granary grandma
grandpa grange granite granny grape grass grater grave gravel gravy gray grebe green grid griddle
grief grocer grocery grouch grouse grove grower growth grub grudge guava guest guild guise guitar
gulch gulf gull gullet gully gumbo gun guppy guru gusset gutter guy gym
habit habitat hacksaw hag haiku hair haircut hake hall hallway halo halter ham hamlet hammock
hamster handbag handful handler handsaw hangar hanger hank hare harmony hart hat hatchet hater
hauler haunch haven hawk hawser hay hayloft hayride hazard haze hazel header healer heart hearth
heater heath heather heaven heifer height heir heist helix hell hello helm helmet helper hemlock
hemp hen herb herder hermit heron herring hexagon hiccup hickory high highway hiker hill hilltop
hilt hind hip hippo history hitter hive hob hobby hobo hock hod holder hole holiday holly home homer
honey hood hoof hoop hopper horde horizon horn hornet horror horse hose hostage hostel hostess hotel
hour hovel hub hubcap hue hulk human hump hundred hunk hunter husband husky hut hutch hybrid hydra
hydrant hyena hymn hymnal hyphen
ibex ibis iceberg icebox icicle icon idea ideal idiom idiot idol idyll igloo iguana ill illness
image imp impulse income infant ingot initial injury inkwell inlay inlet inmate inn inning input
inquiry insect inset inside insight instant instep intake integer intent intern intro invoice ion
iota iris irony island isle islet item ivory ivy
jackal jacket jackpot jade jaguar jailer jalopy jamb janitor jaunt javelin jaw jay jean jeep jelly
jersey jester jetty jewel jib jiffy jig jigsaw job jockey jogger joiner joint joist joker journal
journey jowl joy jug juggler jumper jungle junior juniper junk juror jury justice jute
kale karat kayak kazoo kebab keel keeper keg kelp kennel kerb kerf kernel kestrel ketch kettle
keyhole keypad khaki kicker kidney killer kiln kilo kilt kimono kind king kingdom kink kiosk kipper
kit kitchen kite kitten kitty kiwi knack knave knee kneecap knell knight knob knocker knoll knuckle
koala
lab lad ladder lady ladybug lager lagoon lair laird lake lamb lamp lane lantern lanyard lapel laptop
larch lard larder lariat lark laser lass lasso lath lathe latte lattice laundry laurel lava law lawn
lawsuit lawyer layout lea leader leaflet league learner leash leather ledge ledger lee leech leek
left leg legacy legend legion legume lei lemon lemur lender length lens lentil leopard lesson
lettuce levee lever liar liberty library license lichen lid lien lifter lighter lilac lilt lily limb
lime limo limpet linden linen liner lining linnet lint lintel lion lioness lip liquid liquor liter
litre litter liver lizard llama loader loafer loam lobe lobster local locale loch locker locket
locust lode lodger loft logger logic login logo loin loner lookout loon lord lorry loser loss lot
lotion lottery lotus lout louver lover low lozenge luck lullaby lung lupin lute luxury lynx lyre
lyric
macaw mace machine macro madam mage maggot magnet magpie maid maiden mailbox major maker malady male
mall mallard mallet malt mama mamba mammal mammoth manager mane manger mango mania maniac manner
manor mansion mantel mantis mantle mantra manual manure maple marble mare margin marina marine
marker marlin marmot maroon marrow marsh marshal mart marten martin martyr mascot mason massage mast
math maw maxim mayor maypole maze mead meadow meal meaning meat medal median medic medium medley
meeting melody melon member meme memo memoir memory mentor menu mercy merger mermaid mesa message
metal meteor meter method metre metric metro microbe middle midge mile miller millet million mimic
miner mineral mini minion mink minnow minor minuet minus minute miracle miser misfit mishap missile
mission mister mite miter mitre mitt mitten mixer mixture moat mobile mocha mode modem module mogul
molar mole mom moment mommy monarch money mongrel monitor monk monkey monsoon monster month mood
moon moral morel morning morsel mortal mortar mortise mosaic mosque moss mote motel moth mother
motif motive motor motto mould mound mousse mover movie mower muck mud muff muffin muffler mule
mullet mum mummy mural muscle museum mush musical musk musket muskrat mussel mustang mustard mutant
mutiny mutt mutton mystery mystic myth
nacho nanny nape napkin nation native nature nave navel navy nebula neck necktie nectar neon nephew
nerd nerve nettle network neuron newborn newel newt niche nickel niece night nine ninety ninja ninny
ninth nit noble node noise nomad noodle nook noon noose norm nostril notion nougat noun nova novel
novelty novice nozzle nuance nub nugget null numeral nun nursery nut nutmeg nylon nymph
oaf oak oar oat oath oboe ocean ocelot ochre octagon octave octet octopus oddity ode odor odour
office officer offset ogre ohm okra olive omega omelet omen one onion onset onyx opal opener opening
opera opinion opossum optic option oracle orange orator orb orca orchard orchid ordeal ore organ
origin oriole orphan osier osprey ostrich other otter ounce out outcome outcry outfit outing outlaw
outlet outlook outpost output outrage outset outside oval ovation oven overall overlap owl owlet
owner oxbow oxcart oxide oyster
pacer package packer packet pact paddock paddy padlock pagan pageant pager pagoda pail painter pal
palace palate palette pall pallet pancake panda pane panel pang panic pansy panther pantry papa
papaya paper par parable paradox parapet parasol parcel parent parish parka parlor parody parole
parrot parsley parsnip parson partner passage past pasta pastel pastime pastor pastry pasture patent
path pathway patient patio patriot patrol patron pattern patty payer payment payroll pea peace peach
peacock peanut pear pearl peasant peat pebble pecan pelican pellet penalty pencil pendant penguin
pennant penny pension peon peony percent perfume peril period perm permit person peso pest pestle
petal petrel petunia pew pewter phantom photo photon piano piccolo picker picket pickup picnic pie
pier pig pigeon piglet pigment pigpen pigsty pigtail pike pilgrim pill pillar pillow pimple pincer
pinhole pinion pink pint pinto pioneer pip piper pirate pistol piston pita pitcher pitfall pith
pixel pixie pizza plaid plain planer planet plank planner planter plaque plasma plastic plateau
platoon platter player plaza plea plight plinth plover ploy plum plumber plume plunger plural plus
pod podium poem poet pointer poker pole policy polka pollen polo polygon polyp pomp poncho pond
pontoon pony pooch poodle pope poplar poppy porch pork port portal porter portion poser posse possum
poster posture posy potion potter pottery pouch prairie pram prank prawn prayer preface prefix
premise premium pretzel preview pride priest primate primer prince printer prism prison privy pro
problem product profile program project prom prong pronoun proof prophet protein proton proverb prow
proxy prude psalm pub puck pudding puddle puffin pug pullet pulley pulp pulpit puma pumpkin pun
pundit punk pup pupa pupil puppet puppy puree purlin purple purpose pursuit putter putty pylon
pyramid pyre python
quail quality qualm quark quart quarter quartet quay queen quest quiche quill quince quirk quoit
quota
rabbi rabbit raccoon racer racket radar radio radish raffle raft rafter rag raider railing railway
rainbow raiser raisin ramp rampart ranch rancher ranger ransom rapid rapier raptor rarity rascal
rash rat ratchet rating ratio rattler raven ravine ray rayon razor reactor reader reading reality
realm reaper rebate rebel rebus recap receipt recess recipe recital recruit rector red redwood reed
reef referee reflex refrain refuge refugee refusal regatta regime region regret regular relic relief
remnant removal rental renter replica reptile rerun reset residue resin retina reunion revenue revue
rhino rhubarb rhythm ribbon rice rick rider ridge riff rift right rigor rill rim rime rind ringer
ringlet rink riser rite ritual river roach road roadway robber robbery robe robin robot rocker
rocket rod rodent rodeo roe rogue role roller romance roofer rooftop rook rookie rooster rose
rosebud rosette rosin roster rotor rouge routine rover rowan rowboat rower royal royalty rubber
rubble ruby rudder ruff rug ruler rum rumba rumor rump rune rung runner runt runway rupee ruse
russet rustic rut rye
saber sable sac sachet safari safe safety saga sage sailor saint sake salad salami salary sale
salmon salon saloon salsa salve samba sandal sandbag sandbox sander sapling sardine sari sash
satchel satin satire satyr sauce saucer sauna sausage savage saver saving savior sawmill sawyer sax
saying scab scallop scamp scandal scanner scarab scarf scene scholar science scion sconce scone
scooter scope scorer scraper scree scribe script scrum scruple scuffle scull scum scythe sea seabed
seagull seam seaport seaweed secret sect section sector sedan sedge seed seeker seer seesaw segment
seller seminar senate senator sender senior sensor sentry sepal sequel sequin serf serial sermon
serpent serum servant server service sesame session settee setter setting settler setup seven
seventh seventy sewer shack shackle shad shaft shah shaker shale shallot shallow sham shaman shampoo
shank shanty shard shark shawl sheath sheen sheet sheik sherbet sheriff sherry shin shingle shire
shirt shoal shoat shopper shot shrew shrimp shrine shrub shutter shuttle sibling sickle siding siege
sierra siesta sieve silk sill silo silt silver sine sinew singer single sinker sinner sinus siphon
sir sire siren sirloin sister sitar sitcom sitter six sixth sixty skater skein skewer skier skiff
skill skillet skipper skit skull skunk sky skylark skyline slab slag slalom slang slat slave slaw
sledge sleeper sleet sleeve sleigh sleuth slew slicer slider slime slipper sliver slob sloe slogan
sloop sloth slough sluice slum slush smith smithy smock smog smoker snail snapper sneaker snippet
snob snorkel snout soccer society sock socket sod soda sofa soldier sole solid solo solvent son
sonar sonata song sonnet soot soprano sorbet sore sorrel sorrow soul soup sower soy soybean spa
spacer spade spam spaniel spanner sparrow spasm spat spate spatula speaker spec special speck speech
sphere sphinx spider spigot spinach spindle spine spinner spire spirit spite spleen spoke sponsor
spore spouse sprat sprig sprite spruce spud squab squad squall squid squire stable stadium stag
stair stamen stance stanza stapler starter stat statue stature status statute steak steamer steed
steel steeple stein stench stencil steppe stereo stern steward sticker stigma stile stilt stinger
stint stirrup stoat stomach stool stopper storey stork story stove strait straw stretch striker
strobe strop student studio sty stylus sub subject subset suburb subway success sucker suede suet
suffix suite suitor sultan sumac summary summer summit sump sunbeam sunburn sundae sundial sunrise
sunset supper surfer surgeon surgery surname surplus swag swale swan sward swatch swath sweater
sweeper sweet swift swimmer sword symbol symptom synod synonym syringe syrup system
tab tabby tablet taboo taco tact tactic tad tadpole taffy taker talc tale talent talker tallow talon
tam tandem tang tangent tango tank tankard tanker tanner tantrum tapir tare tariff tarn taro tarot
tarp tart tartan tassel taster tatter tattoo tavern taxi tea teacher teacup teak teal teapot teaser
tedder tee teen teller temp tempest temple tempo ten tenant tendon tendril tenet tenon tenor tension
tent tenth tenure tepee termite tern terrace terrain terrier terror tester textile texture theater
theatre theft theme theorem theory therapy thicket thigh thimble thing thinker third thirty thistle
thong thorn thought threat three throat throne thrush thug thyme tiara tibia tic ticket tidbit tide
tier tiff tiger tiler tiller timber timbre timer tinder tine tinsel tirade tissue titan tithe toad
toaster toddler toenail toffee toga toilet token tom tomb tomboy tomcat tome ton toner tong tongue
tonic tonne tonsil toolbox topaz topic topping tor torque torrent torso tort tot totem toucan
tourist towel town toxin tracer tract tractor trader tragedy trailer trainee trainer trait traitor
tram trance transit transom trapeze trapper trauma trawler tray treadle treaty treble tree treetop
trellis tremor trench tress trestle triad trial tribe tribute trident trifle trike trilogy trinket
trio triplet tripod triumph trivet trolley trooper trope trophy tropic trotter trough troupe trout
trove trowel truant truce truck trucker truffle trumpet trunk trustee truth tsar tub tuba tube tuber
tuft tugboat tulip tumbler tummy tumor tumult tun tuna tundra tuner tunic turban turbine turbo
tureen turf turkey turner turnip turret turtle tusk tutu tux tuxedo tweed twelfth twelve twenty twig
twill twin twinge twister twit two tycoon tyke typhoon typist typo tyrant tyre
udder ukulele ulcer umpire uncle unicorn uniform union unit upright uproar upset upshot urchin urn
usage user utensil utility utopia
vacancy vaccine vale valet valley valve vamp vampire van vandal vane vanilla vanity vapor variant
variety vase vassal vat vector vegan vehicle vein velvet vendor veneer venom venue veranda verb
verdict verse version vertex vessel vetch veteran viaduct vial vibe vicar vice victim victor victory
video viewer vigil villa village villain vine vinegar vintage vinyl viol viola violet violin viper
virtue virus visa vise vision visitor visor vista visual vitamin vixen vocal vodka volcano vole volt
voltage volume vortex voter voucher vowel vulture
wader wafer wagon waif wain waist waiter waiver walker walkway wallaby wallet walnut walrus wand war
warbler warden ware warning warrant warren warrior warship wart warthog washer washtub wasp watcher
watt wattle way weapon weasel weaver web website wedding week weekday weekend weevil weft weight
weir welder well welt whale whaler wharf wheat whelk whelp whey whiff whim whisker whiskey white
whole whorl wick wicket widget widow width wig wigwam wildcat wile willow wimp window wine winery
winner winter wiper wisdom wisp wit witch wizard woe wok wombat wood woof wool worker workout world
wraith wrapper wreath wren wretch wrist writ writer writing
yacht yak yam yard yarn yarrow yaw yawl year yeast yellow yen yeti yew yogi yogurt yolk youth yucca
yurt
zealot zebra zenith zephyr zero zest zigzag zinc zing zinnia zipper zither zodiac zombie zoo
