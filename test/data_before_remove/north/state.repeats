ÚûFëïÍÓˆk'x4&ø'‚ß]ìp¯')MØ©)z