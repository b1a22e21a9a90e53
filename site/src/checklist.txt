Great Tinamou|Tinamus major
Little Tinamou|Crypturellus soui
Gray-headed Chachalaca|Ortalis cinereiceps
Crested Guan|Penelope purpurascens
Black Guan|Chamaepetes unicolor
Great Curassow|Crax rubra
Red-billed Pigeon|Patagioenas flavirostris
Short-billed Pigeon|Patagioenas nigrirostris
White-tipped Dove|Leptotila verreauxi
Squirrel Cuckoo|Piaya cayana
White-collared Swift|Streptoprocne zonaris
Long-billed Hermit|Phaethornis longirostris
Violet Sabrewing|Campylopterus hemileucurus
Rufous-tailed Hummingbird|Amazilia tzacatl
Green Ibis|Mesembrinibis cayennensis
Black Vulture|Coragyps atratus
Turkey Vulture|Cathartes aura
Swallow-tailed Kite|Elanoides forficatus
Resplendent Quetzal|Pharomachrus mocinno
Slaty-tailed Trogon|Trogon massena
Gartered Trogon|Trogon caligatus
Collared Trogon|Trogon collaris
Lesson's Motmot|Momotus lessonii
Rufous Motmot|Baryphthengus martii
Broad-billed Motmot|Electron platyrhynchum
Turquoise-browed Motmot|Eumomota superciliosa
Rufous-tailed Jacamar|Galbula ruficauda
Prong-billed Barbet|Semnornis frantzii
Collared Aracari|Pteroglossus torquatus
Yellow-throated Toucan|Ramphastos ambiguus
Keel-billed Toucan|Ramphastos sulfuratus
Black-cheeked Woodpecker|Melanerpes pucherani
Pale-billed Woodpecker|Campephilus guatemalensis
Laughing Falcon|Herpetotheres cachinnans
Collared Forest-Falcon|Micrastur semitorquatus
Orange-chinned Parakeet|Brotogeris jugularis
White-crowned Parrot|Pionus senilis
Red-lored Amazon|Amazona autumnalis
Mealy Amazon|Amazona farinosa
Great Green Macaw|Ara ambiguus
Scarlet Macaw|Ara macao
Fasciated Antshrike|Cymbilaimus lineatus
Barred Antshrike|Thamnophilus doliatus
Black-crowned Antshrike|Thamnophilus atrinucha
Chestnut-backed Antbird|Poliocrania exsul
Spotted Antbird|Hylophylax naevioides
Black-faced Antthrush|Formicarius analis
Silvery-fronted Tapaculo|Scytalopus argentifrons
Wedge-billed Woodcreeper|Glyphorynchus spirurus
Northern Barred-Woodcreeper|Dendrocolaptes sanctithomae
Cocoa Woodcreeper|Xiphorhynchus susurrans
Long-tailed Manakin|Chiroxiphia linearis
White-collared Manakin|Manacus candei
Red-capped Manakin|Ceratopipra mentalis
Three-wattled Bellbird|Procnias tricarunculatus
Rufous Piha|Lipaugus unirufus
Masked Tityra|Tityra semifasciata
Bright-rumped Attila|Attila spadiceus
Great Kiskadee|Pitangus sulphuratus
Lesser Greenlet|Pachysylvia decurtata
Bay Wren|Cantorchilus nigricapillus
Stripe-breasted Wren|Cantorchilus thoracicus
Rufous-and-white Wren|Thryophilus rufalbus
Nightingale Wren|Microcerculus philomela
White-breasted Wood-Wren|Henicorhina leucosticta
Gray-breasted Wood-Wren|Henicorhina leucophrys
Black-faced Solitaire|Myadestes melanops
Slaty-backed Nightingale-Thrush|Catharus fuscater
Clay-colored Thrush|Turdus grayi
Olive-backed Euphonia|Euphonia gouldi
Common Chlorospingus|Chlorospingus flavopectus
Orange-billed Sparrow|Arremon aurantiirostris
Montezuma Oropendola|Psarocolius montezuma
Golden-crowned Warbler|Basileuterus culicivorus
Slate-throated Redstart|Myioborus miniatus
Black-faced Grosbeak|Caryothraustes poliogaster
Scarlet-rumped Tanager|Ramphocelus passerinii
Blue-gray Tanager|Thraupis episcopus
Bananaquit|Coereba flaveola
Buff-throated Saltator|Saltator maximus
Unidentified Bird|Aves sp.
