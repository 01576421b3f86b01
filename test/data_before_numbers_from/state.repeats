bRыб╥╧(ужgsG\ЖbL╗б≈q─╡?^ЛФ╘V╘в3Ш