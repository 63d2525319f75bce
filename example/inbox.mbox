From ann@steelfix.example Thu Jan  7 05:41:00 2027
From: Ann Okafor <ann@steelfix.example>
Subject: Rebar for Core A
Message-ID: <rebar-1@steelfix.example>

Morning, could we have:

Load: Rebar
Weight: 1.2 t
Pick-up: West gate
Set-down: Core A
Window: 09:00-11:00

From bob@blockwork.example Thu Jan  7 05:52:00 2027
From: Bob Lind <bob@blockwork.example>
Subject: Blocks
Message-ID: <blocks-1@blockwork.example>

Load: Blocks
Weight: 900 kg
Pick-up: East gate
Set-down: Core B
Window: 09:00-09:45

From cat@plant.example Thu Jan  7 06:03:00 2027
From: Cat Reyes <cat@plant.example>
Subject: Chiller
Message-ID: <chiller-1@plant.example>

Load: Chiller
Weight: 4.4 t
Rigging: 250 kg
Pick-up: West gate
Set-down: 12.5, 18
Window: 13:00-15:00
Duration: 1 h

From ann@steelfix.example Thu Jan  7 06:15:00 2027
From: Ann Okafor <ann@steelfix.example>
Subject: Re: Rebar for Core A
Message-ID: <rebar-2@steelfix.example>
In-Reply-To: <rebar-1@steelfix.example>

The lorry is running late.

Load: Rebar
Weight: 1.2 t
Pick-up: West gate
Set-down: Core A
Window: 10:30-12:00

