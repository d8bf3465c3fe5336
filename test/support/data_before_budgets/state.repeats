f-Æ™"zpUèCe)œò9½µíˆ° :ëxŠW„ˆA|4ô³.‰