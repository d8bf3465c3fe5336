±ß†¾£C6k¦¹	˜À³ñÆZ©ÜwªênÁ«]â