DÄH‹È†%éu[°I,»ê´~v^­Ch"íý®‚ljü	A8