able airy ample angry
baggy bald balmy bare beefy big black bland blank bleak blue blunt bold bony bossy brainy brave
brawny breezy brief bright brisk broad brown bulky bumpy burly bushy busy
calm chatty cheap cheery chewy chilly chubby chunky classy clean clear clever close cloudy clumsy
coarse cold comfy cool corny cosy coy cozy crafty cranky crazy creaky creamy creepy crisp crude
cruel crusty curly curt cute
daft dainty damp dandy dank dark deadly deaf dear deep deft dense dewy dim dingy dire dirty dizzy
drab drafty dreamy dreary drowsy dry dull dumb dusky dusty
early earthy easy edgy eerie empty
faint fair false fancy fast fat few fierce filthy fine firm fishy fit fizzy flaky flashy flat fluffy
foamy foggy fond foul foxy frail frank free fresh frisky frosty full funky funny furry fussy fuzzy
gaudy gentle giddy glad gloomy glossy glum goofy grainy grand grassy grave gray greasy great greedy
green grey grim grimy gritty gross gruff grumpy guilty gusty
hairy handy happy hard hardy harsh hasty hazy healthy hearty heavy hefty high hilly hoarse holy
homely hot huge humble hungry husky
icy idle inky itchy
jolly juicy jumpy
keen kind
lacy lame lanky large late lax lazy leafy leaky lean light likely little lively lofty lonely long
loose loud lousy lovely low lowly lucky lumpy lush
mad mealy mean meaty meek merry messy mighty mild milky misty moist moldy moody mossy muddy muggy
murky mushy musty
narrow nasty near neat needy new nice nifty nimble noble noisy nosy nutty
odd oily old
pale perky petty picky pink plain plucky plump plush polite poor pretty proud puffy puny pure pushy
quaint quick quiet
rainy rare rash raw ready red rich ripe risky rocky roomy rosy rough round rowdy ruddy rude runny
rusty
sad safe salty sandy sane sassy saucy scaly scant scarce scary seedy severe shabby shady shaggy
shaky sharp sheer shiny short showy shrewd shy sick silky silly simple skinny sleek sleepy slick
slim slimy sloppy slow sly small smart smelly smoky smooth smug snappy sneaky snowy snug soapy soft
soggy soon sooty sore sorry sound sour sparse speedy spicy spiky spooky spry stale stark steady
steamy steep stern sticky stiff stingy stocky stony stormy stout strange strict strong stuffy sturdy
subtle sulky sunny sure surly sweaty sweet swift
tacky tall tame tan tangy tardy tart tasty taut teeny tense terse thick thin thorny tidy tight tiny
tough tricky trim true trusty
ugly
vague vain vast vile
wacky warm wary wavy waxy weak wealthy weary weedy weird wet white wide wild wily windy wiry wise
wispy witty wobbly woody woolly wordy worthy wry
young yummy
zany zesty
