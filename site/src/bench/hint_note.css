.picture { display: inline; border-radius: 4px; outline-offset: 0; vertical-align: baseline; cursor: pointer }
