#  mains --------+               +-- top (ball)
#  caustic-tank -+-- S -- supply +                              +-- floor
#  FV -----------+               +-- BBT -- R -- return --------+-- caustic-tank

tank mains        water
tank caustic-tank caustic
tank FV           beer
tank BBT          empty
drain floor

valve water-in   mains        intake
valve caustic-in caustic-tank intake
valve FV-out     FV           intake

pump  S      intake outlet
pipe  supply outlet tee
valve BBT-in tee    BBT
valve spray  tee    top
ball  top    BBT

valve bottom       BBT        sump
pump  R            sump       lift
pipe  return       lift       return-end
valve dump         return-end floor
valve caustic-back return-end caustic-tank
