срxЃOС#hк%Пт#6OЃD&РуD#мrЎКuXл