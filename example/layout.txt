#  mains --------+                          +-- BBT1
#  caustic-tank -+                          +-- caustic-tank
#  FV1 ----------+-- P1 -- header -- tee ---+-- floor
#  FV2 ----------+                    |
#                                     +-- spur -- panel ~~ red-hose

tank mains        water
tank caustic-tank caustic
tank FV1          beer
tank FV2          beer
tank BBT1         empty
tank BBT2         empty
drain floor

valve water-in   mains        intake
valve caustic-in caustic-tank intake
valve FV1-out    FV1          intake
valve FV2-out    FV2          intake

pump P1     intake outlet
pipe header outlet tee
pipe spur   tee    spur-end

valve BBT1-in      tee      BBT1
valve caustic-back tee      caustic-tank
valve dump         tee      floor
valve panel-out    spur-end panel

port panel
hose red-hose
